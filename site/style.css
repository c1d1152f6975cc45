@import "stet/look";
@import "./styles/ink.css";
@import "./styles/layout.css";
@import "./styles/desk.css";

@palette { color: #b8402b; gray: warm }

:root {
  --ink: #33261c;
  --soft-ink: #6b5748;
  --paper: #fffdf6;
  --table: #f6ecd5;
  --butter: #ffd84f;
  --pale-butter: #fff3bf;
  --jam: #b8402b;
  --edge: #c5b28c;
  --leaf: #2f6b3c;
  --try-ink: #7a3f8c;
  --try-paper: #f0e1f5;
  --all-ink: #24618f;
  --all-paper: #dcecf8;
  --font-sans: "Iowan Old Style", "Palatino Linotype", Palatino, Georgia, "Liberation Serif", serif;
  --font-heading: var(--font-sans);
  --font-comic: "Chalkboard SE", "Comic Neue", "Comic Sans MS", "Liberation Sans", sans-serif;
  --font-size: 1.0625rem;
  --radius: 6px;
}

