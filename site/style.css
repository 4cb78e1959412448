@import "stet/look";
@import "./styles/frame.css";
@import "./styles/blueprint.css";
@import "./styles/practice.css";
@import "./styles/setup.css";
@import "./styles/print.css";

@palette { color: #1d5aa8; gray: cool }
