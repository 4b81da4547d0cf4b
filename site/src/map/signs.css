.sign { color: #a9b6cc; font-size: 24px }
rect { fill: var(--night); stroke: #64748f; stroke-width: 1.5; transition: fill 0.3s }
.one-way { fill: #a9b6cc }
text { fill: #b4c0d4; font-size: 13.5px; text-anchor: middle }

.lit { color: var(--night) }
.lit rect, .lit .one-way { fill: var(--sign); stroke: var(--night); stroke-width: 1.5 }
.lit text { fill: #fff; font-weight: 700 }

.cross { fill: #ff6476; stroke: var(--night); stroke-width: 1.5 }
