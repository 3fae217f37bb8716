.tree { position: relative; container-type: inline-size }
.tree > svg { display: block; width: 100% }
.ground { fill: #dde7c3 }
path { fill: none; stroke: #dfd2c0; stroke-linecap: round; transition: stroke 0.6s }
path.grown { stroke: var(--bark) }

button { position: absolute; display: grid; place-items: center; min-height: 0; padding: 0; translate: -50% -50% }
.flower { width: 10cqw; height: 10cqw; border-radius: 50%; color: #6d1539; fill: #ffdce8 }
.flower > * { grid-area: 1 / 1 }
.flower svg { width: 100%; height: 100% }
.flower[aria-current="true"] { color: white; fill: #c2356f }
.petal { stroke: #e58aae }
.fraction { z-index: 1; display: grid; font-size: 3cqw; font-weight: 700; line-height: 1.05; text-align: center }
.fraction span + span { border-top: 1px solid }
.bud { width: 2.8cqw; height: 2.8cqw; border-radius: 50% 0 50% 50%; background: #94b56b; rotate: -45deg }
.flower:hover .bud { background: #ee5f98; scale: 1.4 }
.more { min-width: 6cqw; height: 5.4cqw; border-radius: 1rem; background: var(--bark); color: white; font-size: 2.8cqw }

@media (prefers-reduced-motion: no-preference) {
  .flower svg { animation: open 0.7s cubic-bezier(0.3, 1.6, 0.5, 1) }
}

@keyframes open {
  from { scale: 0.2; rotate: -70deg }
}
