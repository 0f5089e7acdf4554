#!/usr/bin/env nodejs
// Runs the page's script, as the built server sends it, against that server. The browser is a
// stand-in whose clock and network the tests control, so nothing here is rendered.
const assert = require("node:assert/strict");
const { spawn } = require("node:child_process");
const { once } = require("node:events");
const { renameSync } = require("node:fs");
const { after, afterEach, before, test } = require("node:test");
const { setImmediate: nextTurn, setTimeout: sleep } = require("node:timers/promises");
const vm = require("node:vm");

const ORIGIN = process.env.URL;
const ADMIN = { name: "admin@example.com", password: "a long password" };
const SECOND = 1000;
const [CONNECTING, OPEN, CLOSED] = [0, 1, 2];

// ## The stand-in for a browser

// Just enough of a document to tell whether an element has been replaced. As in a browser, setting
// innerHTML or textContent discards all that was inside, even if it's the same.
class Element {
  children = []; // Elements, and texts as { text }
  listeners = {};
  dataset = {};

  constructor(tag, attributes, parent) {
    Object.assign(this, { tag, attributes, parent, hidden: /\bhidden\b/.test(attributes) });
    for (const [, name, , value] of attributes.matchAll(/([\w-]+)=(["'])(.*?)\2/g)) {
      if (name === "id") this.id = value;
      if (name.startsWith("data-")) this.dataset[name.slice("data-".length)] = value;
    }
  }

  get descendants() { return this.children.flatMap((node) => [node, ...(node.descendants ?? [])]); }
  get textContent() { return this.descendants.map((node) => node.text ?? "").join(""); }
  set textContent(text) { this.children = [{ text }]; }

  get innerHTML() {
    const html = (node) => node.text ?? `<${node.tag}${node.attributes}>${node.innerHTML}</${node.tag}>`;
    return this.children.map(html).join("");
  }

  set innerHTML(html) {
    this.children = [];
    let open = this;
    for (const [text, slash, tag, attributes] of html.matchAll(/<(\/?)(\w+)([^>]*)>|[^<]+/g)) {
      if (!tag) open.children.push({ text });
      else if (slash) open = open.closest(tag)?.parent ?? open;
      else {
        open.children.push(new Element(tag, attributes, open));
        if (!["input", "link", "meta"].includes(tag)) open = open.children.at(-1);
      }
    }
  }

  getElementById(id) { return this.descendants.find((node) => node.id === id) ?? null; }
  closest(tag) { return this.tag === tag ? this : this.parent?.closest(tag); }
  addEventListener(type, listener) { this.listeners[type] = listener; }
}

const parse = (html) => Object.assign(new Element("document", ""), { innerHTML: html });

class Tab {
  network = "up"; // or "down", "bad gateway", or "silent", which loses everything with no error
  replyDelay = 0;
  cookie = "";
  reloads = 0;
  streams = [];
  eventsHeard = 0;
  #now = 0;
  #timers = [];
  #inFlight = new Set();
  #controls = [];

  async load() {
    const html = await (await this.#fetch("/")).text();
    this.document = parse(html);
    this.#controls = this.#findControls();

    const script = await (await this.#fetch(html.match(/<script .*src="(.*?)"/)[1])).text();
    vm.runInNewContext(`"use strict";${script}`, this.#globals());
    return this;
  }

  element(id) { return this.document.getElementById(id); }
  get board() { return this.element("board").innerHTML; }
  get buttons() { return this.document.descendants.filter((node) => node.tag === "button"); }
  get isWarning() { return !this.element("offline").hidden; }
  get problem() { return this.element("problem").hidden ? null : this.element("problem").textContent; }

  async click(label) {
    const target = this.buttons.find((button) => button.textContent === label);
    assert(target, `no button says ${label}`);
    for (let node = target; node; node = node.parent) await node.listeners.click?.({ target });
  }

  // The values go in the form's inputs, in order.
  async logIn(...values) {
    const form = this.element("login");
    const inputs = [...form.innerHTML.matchAll(/<input name="(\w+)"/g)];
    form.fields = inputs.map(([, name], i) => [name, values[i]]);
    let isPrevented = false;
    await form.listeners.submit({ preventDefault: () => (isPrevented = true) });
    assert(isPrevented);
  }

  // Moves the tab's clock, which stands still while the real server answers.
  async pass(ms) {
    const end = this.#now + ms;
    for (;;) {
      do await Promise.allSettled(this.#inFlight).then(() => nextTurn());
      while (this.#inFlight.size);
      this.#timers.sort((a, b) => a.at - b.at);
      if (!(this.#timers[0]?.at <= end)) break;
      const timer = this.#timers.shift();
      this.#now = timer.at;
      timer.run();
    }
    this.#now = end;

    // Whatever a test has put the page through, nothing that can have the focus was replaced.
    const controls = this.#findControls();
    assert(this.#controls.every((control) => controls.includes(control)), "a control was replaced");
  }

  // Does something, and waits until the server has announced it.
  async hear(act) {
    const heard = this.eventsHeard;
    await act();
    await until(() => this.eventsHeard > heard);
    await this.pass(0);
  }

  close() { for (const stream of this.streams) stream.close(); }

  #findControls() {
    const tags = ["a", "button", "input", "select", "textarea"];
    return this.document.descendants.filter((node) => tags.includes(node.tag));
  }

  #setTimeout = (run, ms) => this.#timers.push({ run, at: this.#now + ms });

  #send(path, options) {
    const browser = { cookie: this.cookie, origin: ORIGIN, "sec-fetch-site": "same-origin" };
    return fetch(ORIGIN + path, { ...options, headers: { ...options.headers, ...browser } });
  }

  async #fetch(path, { signal, ...options } = {}) {
    if (this.network === "down") throw new TypeError("no connection");
    if (this.network === "bad gateway") return new Response("<h1>Bad gateway</h1>", { status: 502 });
    if (this.network === "silent") return new Promise((_, fail) => signal?.addEventListener("abort", fail));

    const delay = this.replyDelay;
    const exchange = this.#send(path, options).then(async (reply) => {
      this.cookie = reply.headers.get("set-cookie")?.split(";")[0] ?? this.cookie;
      return new Response((await reply.text()) || null, reply);
    });
    this.#inFlight.add(exchange);
    const reply = await exchange.finally(() => this.#inFlight.delete(exchange));
    if (delay) await new Promise((resolve) => this.#setTimeout(resolve, delay));
    return reply;
  }

  // Like a browser, it gives up after an error status, but reconnects if the connection is lost.
  async #listen(stream, path) {
    await nextTurn();
    if (this.network === "silent" || stream.readyState === CLOSED) return;
    stream.connection = new AbortController();
    try {
      if (this.network === "down") throw new TypeError("no connection");
      const { signal } = stream.connection;
      const reply = this.network === "up" && (await this.#send(path, { signal }));
      if (!reply.ok) {
        stream.close();
        return stream.onerror?.();
      }

      stream.readyState = OPEN;
      let unread = "";
      for await (const text of reply.body.pipeThrough(new TextDecoderStream())) {
        const events = (unread + text).split("\n\n");
        unread = events.pop();
        for (const event of this.network === "up" ? events : []) {
          const name = event.match(/^event: ?(.*)/m)?.[1];
          if (!name) continue;
          this.eventsHeard += 1;
          stream.listeners[name]?.();
        }
      }
    } catch {}
    if (stream.readyState === CLOSED) return;
    stream.readyState = CONNECTING;
    this.#setTimeout(() => this.#listen(stream, path), 3 * SECOND);
    stream.onerror?.();
  }

  #globals() {
    const tab = this;
    return {
      document: this.document,
      DOMParser: class { parseFromString = parse; },
      location: { reload: () => void (this.reloads += 1) },
      fetch: (path, options) => this.#fetch(path, options),
      setTimeout: this.#setTimeout,
      setInterval: function setInterval(run, ms) {
        tab.#setTimeout(() => { setInterval(run, ms); run(); }, ms);
      },
      AbortSignal: {
        timeout: (ms) => {
          const controller = new AbortController();
          this.#setTimeout(() => controller.abort(), ms);
          return controller.signal;
        },
      },
      FormData: function (form) { return form.fields; },
      EventSource: class {
        static OPEN = OPEN;
        readyState = CONNECTING;
        listeners = {};
        constructor(path) {
          tab.streams.push(this);
          tab.#listen(this, path);
        }
        addEventListener(name, listener) { this.listeners[name] = listener; }
        close() { this.readyState = CLOSED; this.connection?.abort(); }
      },
    };
  }
}

async function until(condition) {
  for (const deadline = Date.now() + 60 * SECOND; !condition(); await sleep(5)) {
    assert(Date.now() < deadline, `still waiting for ${condition}`);
  }
}

// ## The real server

let server, adminCookie, tab;

async function startServer() {
  const settings = {
    ADMIN_EMAIL: ADMIN.name,
    ADMIN_PASSWORD: ADMIN.password,
    MAIL_FROM: "watch@example.com",
    SMTP: "log",
    GRACE_PERIOD: "1h",
  };
  const options = { env: { ...process.env, ...settings }, stdio: ["ignore", "pipe", "ignore"] };
  server = spawn(process.env.PROGRAM, options);
  const [firstOutput] = await Promise.race([once(server.stdout, "data"), once(server, "exit")]);
  assert.match(`${firstOutput}`, /^ready/);
}

async function killServer() {
  server.kill("SIGKILL");
  await once(server, "exit");
}

async function call(method, path, body, credential = { cookie: adminCookie }) {
  const headers = { "content-type": "application/json", ...credential };
  const reply = await fetch(ORIGIN + path, { method, headers, body: JSON.stringify(body) });
  assert(reply.ok, `${path} gave ${reply.status}`);
  return reply;
}

const post = (...request) => call("POST", ...request);
const newSession = async (login = ADMIN) => (await post("/login", login, {})).headers.get("set-cookie").split(";")[0];

// Returns a function that reports for the tunnel's end A. End B stays silent.
async function addTunnel(name) {
  const { id } = await (await post("/tunnels", { name, site_a: "Oslo", site_b: "Bergen" })).json();
  const { key } = await (await post(`/tunnels/${id}/ends/a/key`)).json();
  return (event) => post("/reports", { event, generation: 1 }, { authorization: `Bearer ${key}` });
}

async function openBoard(cookie = adminCookie) {
  tab = Object.assign(new Tab(), { cookie });
  await tab.hear(() => tab.load());
  await tab.pass(SECOND);
  assert(!tab.isWarning);
}

before(async () => {
  await startServer();
  adminCookie = await newSession();
});
afterEach(() => tab?.close());
after(killServer);
process.on("exit", () => server?.kill("SIGKILL"));

// ## The tests

test("the board follows each change as it's announced", async () => {
  const report = await addTunnel("north");
  await openBoard();
  for (const event of ["established", "closed", "established"]) {
    await tab.hear(() => report(event));
    await tab.pass(SECOND);
    assert.equal(tab.board.includes("north"), event === "established");
    assert(!tab.isWarning);
  }
});

test("a slow reply neither hides a later change nor replaces it", async () => {
  const report = await addTunnel("slow");
  await openBoard();
  tab.replyDelay = 5 * SECOND;
  await tab.hear(() => report("established"));
  tab.replyDelay = 0;
  await tab.hear(() => report("rekeyed"));
  await tab.pass(6 * SECOND);
  assert.match(tab.board, /slow.*rekeyed to generation 1/s);
});

test("it warns while the server is down, and is live again after a restart", async () => {
  const report = await addTunnel("restarted");
  await openBoard();
  await killServer();
  await until(() => tab.isWarning);
  await tab.pass(10 * SECOND);
  assert(tab.isWarning);

  await until(() => tab.streams.at(-1).readyState === CLOSED);
  await startServer();
  await tab.hear(() => tab.pass(3 * SECOND));
  await tab.pass(2 * SECOND);
  assert(!tab.isWarning);
  await tab.hear(() => report("established"));
  assert.match(tab.board, /restarted/);
});

for (const network of ["down", "bad gateway", "silent"]) {
  test(`it warns within 40 s if the network is ${network}, and then catches up`, async () => {
    const report = await addTunnel(network);
    await openBoard();
    await tab.pass(95 * SECOND); // So a check that runs only once isn't enough.
    const shown = tab.board;
    tab.network = network; // The stream reports no error.
    await report("established");
    await tab.pass(40 * SECOND);
    for (let i = 0; i < 75; i++) {
      assert(tab.isWarning);
      await tab.pass(SECOND);
    }
    assert.equal(tab.board, shown);

    // This is just after one of its regular checks, so it has to have kept trying by itself.
    tab.network = "up";
    await tab.pass(11 * SECOND);
    assert(tab.board.includes(network) && !tab.isWarning);
  });
}

test("it warns while only the stream is lost, and keeps trying to get it back", async () => {
  await openBoard();
  tab.streams[0].connection.abort();
  await until(() => tab.streams[0].readyState !== OPEN);
  await tab.pass(2 * SECOND);
  assert(tab.isWarning);

  tab.network = "bad gateway";
  await tab.pass(60 * SECOND);
  tab.network = "up";
  await tab.hear(() => tab.pass(3 * SECOND));
  await tab.pass(2 * SECOND);
  assert(!tab.isWarning);
  assert.equal(tab.streams.filter((stream) => stream.readyState !== CLOSED).length, 1);
});

test("an open page warns while reports can't be saved, and keeps its rows", async () => {
  const warning = "Reports can't be saved. What you see may be out of date.";
  const report = await addTunnel("unsaved");
  await report("established");
  await openBoard();
  renameSync("data", "moved");
  try {
    await sleep(2 * SECOND); // The store takes a moment to notice.
    await tab.hear(() => assert.rejects(report("closed"), /gave 503/));
    await tab.pass(SECOND);
    assert(tab.board.includes(warning) && tab.board.includes("unsaved"));
    assert.equal((await fetch(`${ORIGIN}/healthz`)).status, 503);
  } finally {
    await tab.hear(() => renameSync("moved", "data"));
  }
  await tab.pass(SECOND);
  assert(!tab.board.includes(warning));
});

test("a session that has ended elsewhere takes the board away", async () => {
  await openBoard(await newSession());
  await post("/logout", undefined, { cookie: tab.cookie });
  await tab.pass(30 * SECOND);
  assert.equal(tab.reloads, 1);
  assert(!(await tab.load()).element("board"));
});

test("the form logs in, or says why it didn't", async () => {
  tab = await new Tab().load();
  await tab.logIn(ADMIN.name, "the wrong password");
  assert(tab.problem && tab.reloads === 0);
  await tab.logIn(ADMIN.name, ADMIN.password);
  assert(tab.problem === null && tab.reloads === 1);
  assert.match((await tab.load()).board, /Disagreements/);
});

test("the buttons change duty and log out, or say that they couldn't", async () => {
  await openBoard(await newSession());
  for (const [label, roster] of [["Go on duty", ADMIN.name], ["Go off duty", "nobody"]]) {
    await tab.hear(() => tab.click(label));
    await tab.pass(SECOND);
    assert(tab.board.includes(`On duty: ${roster}`) && tab.problem === null);
  }

  for (tab.network of ["down", "bad gateway"]) {
    await tab.click("Log out");
    assert(tab.problem && tab.reloads === 0);
  }

  tab.network = "up";
  await tab.click("Log out");
  assert(tab.reloads > 0 && (await tab.load()).element("login"));
});

test("a refresh leaves the buttons in place, and keeps the duty button current", async () => {
  const ann = { name: "ann@example.com", password: ADMIN.password };
  const { id } = await (await post("/operators", { email: ann.name, password: ann.password })).json();
  const report = await addTunnel("steady");
  await openBoard(await newSession(ann));
  const [duty, logOut] = tab.buttons;
  const follow = async (act) => {
    await tab.hear(act);
    await tab.pass(SECOND);
    assert(tab.buttons[0] === duty && tab.buttons[1] === logOut, "a button was replaced");
  };

  for (const event of ["established", "closed"]) {
    await follow(() => report(event));
    assert.equal(tab.board.includes("steady"), event === "established");
  }

  await follow(() => call("PUT", `/operators/${id}/duty`, { on_duty: true }));
  assert(duty.textContent === "Go off duty" && tab.board.includes(`On duty: ${ann.name}`));
  await follow(() => tab.click("Go off duty"));
  assert(duty.textContent === "Go on duty" && tab.board.includes("On duty: nobody"));
});

test("the duty button is for whoever is logged in now", async () => {
  const bo = { name: "bo@example.com", password: ADMIN.password };
  await post("/operators", { email: bo.name, password: bo.password });
  await openBoard(await newSession(bo));
  tab.cookie = adminCookie; // as when another tab logs in
  await tab.pass(31 * SECOND);
  await tab.hear(() => tab.click("Go on duty"));
  await tab.pass(SECOND);
  assert(tab.board.includes(`On duty: ${ADMIN.name}<`));
});
