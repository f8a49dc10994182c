@import "stet/look";

@palette { color: #2f6f6a; gray: warm }

:root {
  --ink: #2b2622;
}
