body { font: 16px/1.45 system-ui, sans-serif; color: #1c2330; max-width: 72rem; margin: 2rem auto; padding: 0 1rem; }
h1 { font-size: 1.5rem; }
h2 { font-size: 1.1rem; margin-top: 2rem; }
nav { display: flex; flex-wrap: wrap; gap: 0.5rem; align-items: center; }
nav span { margin-right: auto; }
form, label { display: grid; gap: 0.25rem; }
form { gap: 1rem; max-width: 20rem; }
button, input { font: inherit; padding: 0.35rem 0.8rem; }
table { border-collapse: collapse; width: 100%; }
th, td { text-align: left; vertical-align: top; padding: 0.5rem 0.75rem; border-bottom: 1px solid #d9dee6; }
td b { display: block; }
.calm, p.warning, [role="alert"] { padding: 0.75rem; border-radius: 0.25rem; }
.calm { background: #e4f5e9; color: #14562a; }
.warning { background: #fff4d6; color: #6b4a00; }
.alerted, [role="alert"] { background: #fde5e3; color: #9b1c12; font-weight: 600; }
.refused { background: #9b1c12; color: #fff; font-weight: 600; }
