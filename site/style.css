@import "stet/look";
@import "./styles/frame.css";
@import "./styles/timeline.css";

@palette { color: #17594d; gray: warm }
