@import "stet/look";
@import "./styles/page.css";
@import "./styles/animals.css";
@import "./styles/board.css";
@import "./styles/census.css";
@import "./styles/controls.css";
@import "./styles/parade.css";
@import "./styles/panels.css";
@import "./styles/layouts.css";

@palette { color: #c8402f; gray: warm }

:root {
  --ink: #3d2b2e;
  --soft-ink: #6b5558;
  --red: #d9483b;
  --dark-red: #ab2f24;
  --green: #2c7340;
  --paper: #fffaf0;
  --radius: 12px;
  /* These grow with the text, but only as far as a phone has room for. */
  --button-size: min(2.6rem, 19vw);
  --gutter: min(0.6rem, 3vw);
  --font-size: 16px;
  --font-heading: "Iowan Old Style", "Palatino Linotype", Palatino, Georgia, "DejaVu Serif", serif;
}
