@import "stet/look";

@palette { color: #b8321c; gray: warm; buttons: ink }

body { margin: 0; background: #f1e9d7 url(/paper.svg) }
