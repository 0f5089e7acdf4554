// Keeps the board current, and sends the page's buttons to the JSON routes.
const board = document.getElementById("board");
const login = document.getElementById("login");
const offline = document.getElementById("offline");
const problem = document.getElementById("problem");

const pause = (ms) => new Promise((resolve) => setTimeout(resolve, ms));

// Returns whether it worked, and shows why if it didn't.
async function send(method, path, body) {
  try {
    const headers = { "content-type": "application/json" };
    const reply = await fetch(path, { method, headers, body: JSON.stringify(body) });
    problem.textContent = reply.ok ? "" : (await reply.json()).message;
  } catch {
    problem.textContent = "The server can't be reached.";
  }
  problem.hidden = !problem.textContent;
  return problem.hidden;
}

// The buttons stay in place, since one that's replaced can lose the keyboard's focus or a click.
function show(html) {
  const fresh = new DOMParser().parseFromString(html, "text/html");
  const both = (id) => [document.getElementById(id), fresh.getElementById(id)];
  for (const [shown, latest] of ["roster", "duty", "status"].map(both)) {
    if (shown.innerHTML !== latest.innerHTML) shown.innerHTML = latest.innerHTML;
  }
  for (const [shown, latest] of ["controls", "duty"].map(both)) {
    Object.assign(shown.dataset, latest.dataset);
  }
}

let events;
let wantsRefresh = false;
let isRefreshing = false;

// One request runs at a time, so an old board never replaces a newer one.
async function refresh() {
  wantsRefresh = true;
  if (isRefreshing) return;
  isRefreshing = true;
  while (wantsRefresh) {
    wantsRefresh = false;
    try {
      const reply = await fetch("/board", { signal: AbortSignal.timeout(10_000) });
      if (reply.status === 401) return location.reload();
      if (!reply.ok) throw new Error(reply.statusText);
      show(await reply.text());
      offline.hidden = events.readyState === EventSource.OPEN;
    } catch {
      offline.hidden = false;
      wantsRefresh = true;
    }
    await pause(wantsRefresh ? 1000 : 200);
  }
  isRefreshing = false;
}

function listen() {
  events = new EventSource("/board/events");
  events.addEventListener("changed", refresh);
  events.onerror = () => {
    // A browser stops reconnecting after an error status, such as a proxy's 502, so do it here.
    events.close();
    setTimeout(listen, 3000);
    refresh();
  };
}

login?.addEventListener("submit", async (event) => {
  event.preventDefault();
  if (await send("POST", "/login", Object.fromEntries(new FormData(login)))) location.reload();
});

board?.addEventListener("click", async (event) => {
  const { action } = event.target.dataset;
  if (action === "log-out") {
    if (await send("POST", "/logout")) location.reload();
  } else if (action) {
    const { operator } = event.target.closest("nav").dataset;
    await send("PUT", `/operators/${operator}/duty`, { on_duty: action === "on-duty" });
  }
});

if (board) {
  listen();
  // A connection can die with no error, and an empty board would then look like good news.
  setInterval(refresh, 30_000);
}
