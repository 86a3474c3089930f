# Notes

## Open questions
- **Is this the stockroom's real format?** SPEC.md gives no grammar, and no C module came with it. So the format and the old module are both written here. If a real module exists, it should take this one's place, and the comparison will then show where the new reader has to change.
- **Which font does the printer have?** SPEC.md doesn't say. Text is measured with widths close to Helvetica's, for most Western European letters. Any other character refuses the label, even one that the printer may have, such as `Ÿ`, `ž`, `„` or `•`.
- **How wide is a barcode's blank margin?** SPEC.md doesn't say. At the two ends it's what the standards ask for. They ask for none above and below, but SPEC.md says "around", so there it's two narrow bars.
- **Should a barcode that's too small to scan be refused?** SPEC.md doesn't say, so it isn't. An EAN-13 that's one dot high, with bars of 0.04 mm, passes. The alternative is a least height and bar width, which depend on the scanners.
- **How does the printer pack Code 128?** An odd number of digits, or digits among letters, is measured in code set B. A printer that switches sets makes a shorter barcode, so a label that it could print may be refused.
- **Is a blank line in a one-column list a product?** It's skipped, as in any other list. But a spreadsheet may save an empty cell that way, and then a missing barcode isn't named. The alternative is to judge it as an empty cell, which would also refuse a stray blank line.
- **Should a run with nothing to check pass?** A list with no products, or a template with no fields, exits with 0. A template can lose its fields by accident: if its lines end in CR alone, both readers take everything after the first `;` for a comment. The alternative is to stop with 2.

## Rules that must always hold
1. Every box has the same position and rotation, in whole printer dots, as the old reader gives it.
2. A setting lasts until it's changed.
3. A label is refused if text crosses its edge.
4. A label is refused if text enters the blank margin around a barcode.
5. A label is refused if two fields print on the same spot, or if a barcode can't hold its content.
6. A label that would print cleanly is never refused.
7. Every product that won't print cleanly is named. None is skipped.

## Other rules
- A barcode's margin is 10 narrow bars at each end for Code 128. For EAN-13 it's 11 before and 7 after.
- The margin has to be on the label too. Two barcodes may share a margin, if neither's bars enter it.
- Fields that only touch each other, a margin or the edge are fine.
- Text takes up a rectangle as high as its type size. Each character's width is rounded up to whole dots.
- Spaces at either end of text move it, but can't be clipped or hit anything. Blank text prints nothing and is fine.
- A character that isn't in the font refuses the label. That includes tabs, line breaks and separate combining accents.
- An empty barcode refuses the label.
- An EAN-13 needs all 13 digits and the right check digit. Twelve aren't completed, since a spreadsheet may have dropped a leading zero.
- Code 128 holds printable ASCII. It's measured in code set C if it's an even number of digits, and otherwise in set B.
- A field that can't be drawn is left out of the preview, and isn't checked for clashes.
- A centered field of odd length has its extra dot after the cursor.
- A blank line in the product list isn't a product.
- Column names match exactly, and cells aren't trimmed. A placeholder with no column, two columns with the same name, a stray quote, or a row with too few or too many cells, stops the run before it prints anything.
- A preview is about 60 columns wide, and is stretched up to twice as far either way to fit small or turned text. Text that still doesn't fit ends in `…`. A field that's too thin for a row or a column gets an extra one, so small print isn't to scale.
- A preview of clipped text shows the characters whose middles are on the label.
