@import "stet/look";

@palette { color: #7b2d4e; gray: warm }

:root {
  --font-heading: "Iowan Old Style", "Palatino Linotype", Palatino, Georgia, serif;
  --flag: #cf2a27;
}

/* Red is kept for blocked views, so no part has it. */
.part-soprano { --part: #e2a32b }
.part-alto { --part: #2f9c8b }
.part-tenor { --part: #4d86d4 }
.part-bass { --part: #8659b0 }
