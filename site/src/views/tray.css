.tray {
  display: grid;
  grid-column: 1 / -1;
  gap: 0.7rem;
  padding: 0.8rem 1rem 1rem;
  border-radius: calc(var(--radius) + 4px);
  background: radial-gradient(at 30% 0, #23594a, var(--felt));
  box-shadow: inset 0 2px 10px #0006;
  color: #f7f1e3;
}

/* The felt is dark in either theme. */
.old_rule { --side: #a9c7e6; }
.house_rule { --side: #f8a87e; }

header, .throw { display: flex; justify-content: space-between; gap: 0.75rem; }
header { align-items: center; }
h2 { margin: 0; color: inherit; font-size: 1.2rem; }
button { background: #edc477; color: var(--felt); outline-color: #edc477; }
button:hover { background: #f7d99e; }

ul { display: flex; flex-wrap: wrap; gap: 0.4rem; margin: 0; padding: 0; }
li { display: grid; align-content: start; justify-items: center; margin: 0; }
small { color: #c3d6cc; font-size: 0.7rem; line-height: 1.3; }
.bonus, output { color: var(--side); font-weight: 700; line-height: 2.3rem; }
output { font-size: 1.6rem; }

b { display: grid; place-items: center; width: 2.3rem; height: 2.3rem; border-radius: 50%; background: var(--side); color: #14201c; }
.dropped b { background: #ffffff24; color: #c3d6cc; text-decoration: line-through; }

/* A counted die's faces share a plate if it has several. */
.counted div { display: flex; flex-wrap: wrap; justify-content: center; gap: 0.15rem; border-radius: 0.45rem; }
.counted div:has(span + span) { background: #ffffff14; outline: 1px solid #ffffff47; }
.counted span { display: grid; justify-items: center; }
.miss b { background: #ffffff24; color: #c3d6cc; }
.cancel b { background: #06110e; color: #f7f1e3; }
.double b { background: #edc477; }
:is(.hit, .double, .cancel) small { color: inherit; font-weight: 700; }

b[data-sides="6"] { border-radius: 0.45rem; }
b:is([data-sides="4"], [data-sides="8"], [data-sides="10"], [data-sides="12"], [data-sides="20"]) { border-radius: 0; }
b[data-sides="4"] { padding-top: 0.8rem; clip-path: polygon(50% 0, 100% 100%, 0 100%); }
b[data-sides="8"] { clip-path: polygon(50% 0, 100% 50%, 50% 100%, 0 50%); }
b[data-sides="10"] { clip-path: polygon(50% 0, 100% 42%, 100% 64%, 50% 100%, 0 64%, 0 42%); }
b[data-sides="12"] { clip-path: polygon(50% 0, 100% 38%, 81% 100%, 19% 100%, 0 38%); }
b[data-sides="20"] { clip-path: polygon(50% 0, 95% 25%, 95% 75%, 50% 100%, 5% 75%, 5% 25%); }

@media (prefers-reduced-motion: no-preference) {
  b { animation: tumble 0.4s ease-out; }
  li:nth-child(even) b { animation-duration: 0.55s; }
}

@keyframes tumble {
  from { translate: -1rem -0.6rem; rotate: -200deg; scale: 0.5; }
}
