@import "stet/look";

@palette { color: #c2356f; gray: warm }

body { margin: 0 }
.stage { position: relative; height: 100dvh }
#orchard { position: absolute; inset: 0; width: 100%; height: 100% }
