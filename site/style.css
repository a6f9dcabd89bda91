@import "stet/look";

@palette { color: #c9481f; gray: warm }
