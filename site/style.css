@import "stet/look";

@palette { color: #8fe06a; gray: warm }

:root {
  color-scheme: dark;
  --font-heading: "Iowan Old Style", "Palatino Linotype", Palatino, Georgia, serif;
}
