<style>
/* No paper size is named, so the printer's own is used. */
@page { margin: 10mm; }
body { max-width: 190mm; margin: 0 auto; font: 12pt Helvetica, Arial, sans-serif; }
h1 { margin: 0 0 4mm; font-size: 16pt; }
section + section { break-before: page; }

/* A long row wraps, and stays on one page. */
.row { margin: 0; padding: 1mm 0 1mm 8mm; text-indent: -8mm; border-top: 0.5pt solid #ccc; break-inside: avoid; }

/* The header and the picture take 258 mm, and Letter has 259 between these margins. Without the
   gap, the picture's white background can cover the line for the name. */
.sheet { display: flex; flex-direction: column; gap: 1mm; break-inside: avoid; }
.sheet header { flex: none; height: 7mm; display: flex; justify-content: space-between; align-items: flex-end; }
.sheet .name { width: 60%; border-bottom: 0.75pt solid; }

/* If a printer needs wider margins, the picture shrinks to stay on its page. */
.sheet svg { min-height: 0; max-width: 100%; }
@media print { .sheet { max-height: calc(100vh - 1mm); } }
</style>
