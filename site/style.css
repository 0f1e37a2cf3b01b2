@import "stet/look";
@import "./styles/frame.css";
@import "./styles/figure.css";
@import "./styles/handles.css";
@import "./styles/workshop.css";
@import "./styles/guide.css";
@import "./styles/template.css";
@import "./styles/show.css";
@import "./styles/phone.css";

@palette { color: #c2334d; gray: warm }

:root {
  --radius: 10px;
  --font-heading: "Iowan Old Style", "Palatino Linotype", Georgia, "Liberation Serif", serif;

  /* The picture has the same colors in dark mode, as a painted board would. */
  --paper: #fffdf9;
  --ink: #3a2a26;
  --soft-ink: #75655d;
  --handle: #1d5fd1;
}
