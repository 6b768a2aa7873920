@import "stet/look";

/* The page's own color is a quiet blue, so that red can always mean billable. */
@palette { color: #2f5590; gray: warm; buttons: ink }

:root {
  --font-heading: "Iowan Old Style", "Palatino Linotype", Palatino, Charter, "Liberation Serif", serif;
  --radius: 8px;
  --gutter: max(clamp(0.75rem, 2.5vw, 2rem), (100vw - 96rem) / 2);
  --paper: light-dark(#faf7f1, #171513);
  --tray: light-dark(#f0ebe1, #211e1b);
  --included: light-dark(#2f8f83, #4db6a8);
  --absorbed: light-dark(#e0a126, #e6b04a);
  --billable: light-dark(#d5402f, #f2705f);
}

html, body { background: var(--paper); }
body { overflow-wrap: break-word; }

/* Each class of hours has a fill for shapes, a tone for text and a wash for backgrounds. So do
   held hours. */
.included { --fill: var(--included); --tone: light-dark(#17695f, #6fd0c3); }
.absorbed { --fill: var(--absorbed); --tone: light-dark(#855600, #efc36b); }
.billable { --fill: var(--billable); --tone: light-dark(#b02a1c, #ff9385); }
.held { --fill: light-dark(#7a55b8, #b79af0); --tone: light-dark(#5f3d9c, #c9b2f7); }
.included, .absorbed, .billable, .held { --wash: color-mix(in srgb, var(--fill) 10%, var(--card)); }

@media print {
  :root { color-scheme: light; }
  html, body { background: none; }
}

dialog.question { width: min(40rem, 100vw - 1.5rem); max-width: none; }
dialog.question form { gap: 0.85rem; }
dialog.card-sheet { width: min(64rem, 100vw); max-width: none; }
dialog h2 { font: 600 1.5rem/1.2 var(--font-heading); overflow-wrap: anywhere; }
dialog.question h2 { margin-bottom: 0.4rem; }

.toast { overflow-wrap: anywhere; }

/* A row of fields that share the width, and wrap on a phone. */
.fields { display: grid; grid-template-columns: repeat(auto-fit, minmax(8.5rem, 1fr)); align-items: start; gap: 0.5rem; }

/* This menu opens from inside a heading, and would inherit its type. */
.contract-menu { min-width: 18rem; max-width: min(28rem, 95vw); font: 400 0.875rem/1.4 var(--font-sans); letter-spacing: 0; }
.contract-menu [role="menuitemradio"] { height: auto; }
