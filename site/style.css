@import "stet/look";
@import "./styles/frame.css";
@import "./styles/blueprint.css";

@palette { color: #1d5aa8; gray: cool }
