ul { margin: 0; padding: 0; list-style: none }
li { margin: 0 }

.patterns { grid-area: patterns }
.patterns ul { display: grid; gap: 10px }

.patterns li {
  position: relative;
  display: flex;
  align-items: center;
  gap: 14px;
  padding: 9px 12px;
  border-radius: 5px;
  background: var(--paper);
  color: var(--ink);
  box-shadow: 0 3px 8px #0006;
  rotate: -0.8deg;
}

.patterns li:nth-child(even) { rotate: 0.7deg }
.patterns li.chosen { box-shadow: 0 0 0 4px var(--yarn), 0 5px 12px #0008 }
.patterns h2 { font-size: 1.25rem }
.patterns p { color: #5a5044; white-space: nowrap }
.count { margin-left: auto; padding: 1px 7px; border-radius: 1rem; background: var(--ink); color: var(--cream); animation: pop 0.4s }

svg { flex: none; width: 62px }
rect { fill: #0000000f }
.used rect { fill: var(--yarn) }
path { fill: none; stroke: #fffb; stroke-width: 1.1; stroke-linecap: round; stroke-linejoin: round }

.standing { grid-area: score; display: grid; align-content: start; gap: 8px }
.score { display: grid; grid-template-columns: 1fr 1fr; gap: 8px 0; margin: 0; text-align: center }
.score > div { display: block; grid-column: auto }
dt, #sampler { color: var(--oatmeal); font: italic 1rem var(--font-heading) }
dd { margin: 0; font: 700 3.2rem/1 var(--font-heading); font-variant-numeric: lining-nums }
#score { color: #f0c987; animation: pop 0.4s }
#sampler { text-align: center; white-space: nowrap }
#sampler.earned { color: #f0c987; font-weight: 700 }

.score .skein { display: flex; grid-column: 1 / -1; justify-content: space-around; padding: 0 6px }
.skein i { width: 9px; height: 22px; border-radius: 50%; background: var(--oatmeal); rotate: 38deg; transition: opacity 0.5s }
.skein .spent { opacity: 0.13 }

.bag {
  --ball: 36px;
  grid-area: bag;
  position: relative;
  align-self: start;
  justify-self: center;
  width: min(100%, 13.5rem);
  margin-top: 44px;
  padding: 44px 24px 20px;
  border-radius: 46% 46% 40px 40px / 42% 42% 40px 40px;
  outline: 1.5px dashed #fff4;
  outline-offset: -9px;
  background:
    repeating-linear-gradient(#0001 0 1px, transparent 1px 4px),
    repeating-linear-gradient(90deg, #0001 0 1px, transparent 1px 4px),
    radial-gradient(circle at 40% 40%, #8a6240, #553a25);
  box-shadow: 0 8px 16px #0007;
  text-align: center;
}

/* These are the bag's gathered neck and its drawstring. */
.bag::before, .bag::after { content: ""; position: absolute }
.bag::before {
  inset: -30px 24% auto;
  height: 36px;
  background: repeating-conic-gradient(at 50% 220%, #83593a 0 6deg, #553a25 11deg);
  clip-path: polygon(0 22%, 18% 0, 34% 16%, 52% 0, 68% 16%, 84% 0, 100% 22%, 76% 100%, 24% 100%);
}
.bag::after { inset: 0 33% auto; height: 9px; border-radius: 5px; background: repeating-linear-gradient(60deg, var(--oatmeal) 0 5px, #9c8a68 7px) }

.bag h2 { font-size: 1.15rem; font-style: italic }
.bag ul { display: grid; grid-template-columns: repeat(3, 1fr); gap: 8px 0; margin: 10px 0 6px }
.bag li { display: grid; justify-items: center; gap: 2px; font-weight: 700 }
.bag p { color: var(--oatmeal); font-size: 0.8rem }

@keyframes pop { from { scale: 1.5 } }

@media (max-width: 77.5em), (height < 600px) {
  .patterns ul { grid-template-columns: repeat(auto-fit, minmax(3.375rem, 1fr)); gap: 7px }
  .patterns li { flex-direction: column; gap: 0; padding: 4px 0; line-height: 1.2; text-align: center }
  .patterns h2 { font-size: 0.9rem }
  .patterns p { font-size: 0.72rem }
  .count { position: absolute; top: -8px; right: -4px; font-size: 0.75rem }
  svg { width: 42px }
  dd { font-size: 2.2rem }
}

@media (max-width: 63.75em), (height < 600px) {
  .standing { display: flex; flex-wrap: wrap; align-items: baseline; justify-self: center; gap: 0 8px; width: min(100%, 30rem) }
  .score { display: flex; flex: 2 1 auto; justify-content: space-around; gap: 8px }
  #sampler { flex: 1 1 auto }
  .score > div { display: flex; align-items: baseline; gap: 8px }
  .score .skein { display: none }
  dd { font-size: 1.6rem }
  .patterns { justify-self: center; width: min(100%, 30rem) }
  .patterns li { flex-direction: row; justify-content: center; gap: 4px; padding: 3px 0 }
  .patterns h2 { display: none }
  .patterns p { color: var(--ink); font-size: 0.95rem; font-weight: 700 }
  .patterns p span { display: none }
  .count { top: -0.5625rem; padding: 0 5px; font-size: 0.7rem }
  svg { width: 1.875rem }
}

/* On a phone that's held sideways, the bag is a strip. */
@media (min-width: 640px) and (height < 600px), (40em <= width <= 63.75em) and (height < 40em) {
  .patterns { margin-top: 0.375rem }
  .bag { --ball: 20px; display: flex; align-items: center; gap: 8px; width: 100%; margin: 0; padding: 3px 10px; border-radius: 14px; outline: none }
  .bag::before, .bag::after { display: none }
  .bag h2 { font-size: 0.85rem; white-space: nowrap }
  .bag ul { display: flex; flex: 1; flex-wrap: wrap; justify-content: space-evenly; gap: 2px; margin: 0 }
  .bag li { display: flex; align-items: center; font-size: 0.8rem }
}
