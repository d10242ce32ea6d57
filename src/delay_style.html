<style>
.delay rect { fill: #fff; stroke: #1c2430 }
.delay text { fill: #a3140a; font-size: 10px; font-weight: bold }
</style>
