<style>
text { font: 12px "DejaVu Sans Mono", Menlo, Consolas, monospace; fill: #1c2430 }
.title, .owner { font-weight: bold }
.detail { font-size: 10px; fill: #566273 }
.owner { fill: #46536a }
.band rect { stroke: #1c2430; stroke-opacity: .1 }
.card rect { fill: #fff; stroke: #9aa5b5 }
.card.healthy_location rect { stroke: #2166ac; stroke-width: 1.5 }
.card.unmeasured_location rect { stroke: #7a8494; stroke-width: 1.5 }
.card.slow_location rect { fill: #fff1ee; stroke: #d62f1f; stroke-width: 1.5 }
.card.destination rect { stroke: #1c2430; stroke-width: 2.5 }
.card.gap rect { fill: #f4f5f7; stroke: #667285; stroke-dasharray: 4 3 }
.card.gap .title { font-weight: normal; font-style: italic }
.suspect { fill: #ffeba3; stroke: #ffeba3; stroke-width: 6 }
.suspect.shared { fill: #ffc400; stroke: #ffc400; stroke-width: 11 }
.heading { font-size: 20px; font-weight: bold }
.badge circle { fill: #1c2430; stroke: #fff }
.badge text { fill: #ffc400; font-size: 11px; font-weight: bold; text-anchor: middle }
.tag rect { fill: #46536a }
.tag text { fill: #fff; font-size: 9px }
.trace path, .sample path { fill: none; stroke-width: 2.6 }
.trace .possible, .sample .possible { stroke-width: 1 }
.trace .silent, .sample .silent { stroke-dasharray: 4 4 }
.traces:hover .trace:not(:hover) { opacity: .2 }
.trace:hover path { stroke-width: 4 }
</style>
