@import "stet/look";
@import "./styles/animals.css";

@palette { color: #c8402f; gray: warm }

:root {
  --ink: #3d2b2e;
  --red: #d9483b;
}
