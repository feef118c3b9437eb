@import "stet/look";

@palette { color: #0a6f8f }

:root {
  --radius: 10px;
  --font-size: 16px;
  --page: #eef4f7;
  --panel: #fff;

  /* The drawings show the inside of the machine, which is dark in either theme. */
  --cabinet: #0d2b3a;
  --interior: #143c50;
  --steel: #9db8c6;
  --ice: #8fdcf2;
  --frost: #eaf7fb;
  --pull: #ff8a7a;
  --move: #ffd166;
  --load: #6fe3ad;
}

@media (prefers-color-scheme: dark) { :root { --page: #08161e; --panel: #10222c } }

html, body { background: var(--page) }
h2 { font-size: clamp(1.35rem, 4vw, 1.8rem); line-height: 1.15; letter-spacing: -0.01em }
#heading:focus { outline: none }
:root:has(:modal) { overflow: hidden }

.panel { padding: 1rem; border: 1px solid var(--border); border-radius: 14px; background: var(--panel) }
.machine-name { min-width: 0; overflow-wrap: anywhere; white-space: pre-wrap }
dialog.confirm { overflow-wrap: anywhere }
button.large { min-width: 12rem; min-height: 3.25rem; font-size: 1.05rem; font-weight: 700 }
