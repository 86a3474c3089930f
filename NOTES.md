# Notes

## Rules that must always hold
1. Every box has the same position and rotation, in whole printer dots, as the old reader gives it.
2. A setting lasts until it's changed.
3. A label is refused if text crosses its edge or enters the blank margin around a barcode, if two fields print on the same spot, or if a barcode can't hold its content.
4. A barcode below the least size never passes, and one at or above it is never refused for its size.
5. Every product that won't print cleanly is named, and a label that would print cleanly is never refused.
6. A run of `check`, `preview` or `plan` never passes unless it judged at least one product, on at least one field of every template.
7. In a list that's accepted, every line after the header that isn't blank is one product.
8. `plan` puts every product in exactly one list, and each numbered list passes `check` on its template.
9. `plan` never moves a product past a barcode that can't hold its content without naming it.
10. Shortening never changes a barcode, or a product that fits some template as given.
11. `--omit` only takes columns out of the numbered lists. Every other cell is written exactly as it would be without it, under its own column's name, and so is all of `refused.csv`.
12. `plan` never changes a file that was already there.
13. An option's value is never silently replaced.

## Other rules

### Reading the files
- Column names match exactly, and cells aren't trimmed. An empty name picks no column, in a template or in WORDS.
- A placeholder or a row of WORDS with no column, two columns with the same name, a stray quote, or a row with too few or too many cells, stops the run.
- A file that stops `check`, `preview` or `plan` does so before anything is printed.
- A field whose text is blank counts as one of a template's fields.
- A template's byte order mark is named before any other mistake in it. UTF-16's and UTF-32's marks count too.
- A CR with no LF after it is a line break in a cell, even outside quotes. A row with a line break is named for that, unless an earlier row has a mistake, or its own first line has a stray quote or one that's never closed.

### Judging a label
- Text takes up a rectangle as high as its type size. Each character's width is rounded up to whole dots.
- Spaces at either end of text move it, but can't be clipped or hit anything. Blank text prints nothing and is fine.
- Tabs and separate combining accents aren't in the font.
- A centered field of odd length has its extra dot after the cursor.
- Fields that only touch each other, a margin or the edge are fine.
- Two barcodes may share a margin, if neither's bars enter it.
- Code 128 holds printable ASCII. An EAN-13 needs all 13 digits and the right check digit. Twelve aren't completed, since a spreadsheet may have dropped a leading zero.
- A margin isn't named in a fault where the bars themselves cross an edge, or are hit by the same field.
- A field that can't be drawn is left out of the preview, and isn't checked for clashes or for its size.
- A barcode that's too small is still drawn, and checked for edges and clashes. Its lines follow all of the label's other faults, in the template's order, with narrow before short. Each gives the least that would pass at the template's dpi.

### Previews
- A square or wide label's preview starts at about 60 columns wide. A tall label's starts at about 30 rows high, or at 60 columns if it has a clash.
- To fit small or turned text, a preview is stretched either way, to at most twice the scale of one that's 60 columns wide. So text that isn't cut on a square label isn't cut on a taller one, however it's turned. Text that still doesn't fit ends in `…`.
- A field that's too thin for a row or a column gets an extra one, so small print isn't to scale.
- A preview of clipped text shows the characters whose middles are on the label.

### Planning
- `plan` looks at the list, the templates, WORDS, the names for `--omit` as given, whether a list needs one of those columns, and FOLDER, in that order. It names the first that's wrong, and for a column that's needed, the template too.
- A row of WORDS replaces `long` where it has a space or the cell's end on both sides, as the cell was before that row. Two matches may share the space between them. The lengths of `long` and `short` are counted in Unicode code points.
- Shortened cells are put back from left to right, wherever the product stays clean on the template that took it. If no shortening fits, the product is refused as given.
- A product's `BAD BARCODE` blocks come at its place in the report, in the templates' order, before its `SHORTENED` line. Each gives its barcodes in the template's order. A refused product has none.
- The columns that `--omit` leaves keep their order. Naming a column twice is the same as naming it once.
- An empty folder, a file or a link with FOLDER's name counts as FOLDER existing. The folder above it has to exist, or `plan` exits with 4.
- FOLDER appears with all of its lists or not at all, before the report is printed. If it can't be written, there's no report.
- A list's rows end in LF. Its cells are quoted only where CSV needs it, and one that a spreadsheet would take for a formula is left as it is.
