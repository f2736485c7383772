ul { margin: 0; padding: 0; list-style: none }
li { margin: 0 }

.patterns { grid-area: patterns }
.patterns ul { display: grid; gap: 10px }

.patterns li {
  position: relative;
  display: flex;
  align-items: center;
  gap: 14px;
  padding: 9px 12px;
  border-radius: 5px;
  background: var(--paper);
  color: var(--ink);
  box-shadow: 0 3px 8px #0006;
  rotate: -0.8deg;
}

.patterns li:nth-child(even) { rotate: 0.7deg }
.patterns li.chosen { box-shadow: 0 0 0 4px var(--yarn), 0 5px 12px #0008 }
.patterns h2 { font-size: 1.25rem }
.patterns p { color: #5a5044; white-space: nowrap }
.count { margin-left: auto; padding: 1px 7px; border-radius: 1rem; background: var(--ink); color: var(--cream); animation: pop 0.4s }

svg { flex: none; width: 62px }
rect { fill: #0000000f }
.used rect { fill: var(--yarn) }
path { fill: none; stroke: #fffb; stroke-width: 1.1; stroke-linecap: round; stroke-linejoin: round }

.standing { grid-area: score; display: grid; align-content: start; gap: 8px }
.score { display: grid; grid-template-columns: 1fr 1fr; gap: 8px 0; margin: 0; text-align: center }
.score > div { display: block; grid-column: auto }
dt, #sampler { color: var(--oatmeal); font: italic 1rem var(--font-heading) }
dd { margin: 0; font: 700 3.2rem/1 var(--font-heading); font-variant-numeric: lining-nums }
#score { color: #f0c987; animation: pop 0.4s }
#sampler { text-align: center; white-space: nowrap }
#sampler.earned { color: #f0c987; font-weight: 700 }

.score .skein { display: flex; grid-column: 1 / -1; justify-content: space-around; padding: 0 6px }
.skein i { width: 9px; height: 22px; border-radius: 50%; background: var(--oatmeal); rotate: 38deg; transition: opacity 0.5s }
.skein .spent { opacity: 0.13 }

.bag {
  --ball: 36px;
  grid-area: bag;
  position: relative;
  align-self: start;
  justify-self: center;
  width: min(100%, var(--panel));
  margin-top: 44px;
  padding: 44px 24px 20px;
  border-radius: 46% 46% 40px 40px / 42% 42% 40px 40px;
  outline: 1.5px dashed #fff4;
  outline-offset: -9px;
  background:
    repeating-linear-gradient(#0001 0 1px, transparent 1px 4px),
    repeating-linear-gradient(90deg, #0001 0 1px, transparent 1px 4px),
    radial-gradient(circle at 40% 40%, #8a6240, #553a25);
  box-shadow: 0 8px 16px #0007;
  text-align: center;
}

/* These are the bag's gathered neck and its drawstring. */
.bag::before, .bag::after { content: ""; position: absolute }
.bag::before {
  inset: -30px 24% auto;
  height: 36px;
  background: repeating-conic-gradient(at 50% 220%, #83593a 0 6deg, #553a25 11deg);
  clip-path: polygon(0 22%, 18% 0, 34% 16%, 52% 0, 68% 16%, 84% 0, 100% 22%, 76% 100%, 24% 100%);
}
.bag::after { inset: 0 33% auto; height: 9px; border-radius: 5px; background: repeating-linear-gradient(60deg, var(--oatmeal) 0 5px, #9c8a68 7px) }

.bag h2 { font-size: 1.15rem; font-style: italic }
.bag ul { display: grid; grid-template-columns: repeat(3, 1fr); gap: 8px 0; margin: 10px 0 6px }
.bag li { display: grid; justify-items: center; gap: 2px; font-weight: 700 }
.bag p { color: var(--oatmeal); font-size: 0.8rem }

@keyframes pop { from { scale: 1.5 } }
