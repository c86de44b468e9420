@import "stet/look";
@import "./styles/frame.css";
@import "./styles/timeline.css";
@import "./styles/zooming.css";
@import "./styles/panels.css";
@import "./styles/chamber.css";
@import "./styles/screens.css";
@import "./styles/minutes.css";
@import "./styles/narrow.css";

@palette { color: #17594d; gray: warm }
