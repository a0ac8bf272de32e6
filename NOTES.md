# Notes

## Open questions
- **When is a combination "offered"?** A style may come in Red S, Red M and Blue S, but not Blue M.
  We take it that the storefront offers just the variants that the catalog lists, so that style
  keeps a Color menu and a Size menu. For a storefront that would offer Blue M too, `--no-gaps`
  combines the menus.
- **Which storefront is it?** The spec names no file format and no number of variants. Both files
  are CSV, and the limit is 100 unless the user gives another.
- **Can an attribute follow from another by chance?** If a style has only Red S, Red M and Blue L,
  its color follows from its size. We drop it, as the spec says, and report that.
- **What about two items that no attribute tells apart?** They can't be variants of one product, and
  we don't invent an option for them, so they go in separate products.

## Rules that must always hold
1. Every stock code appears exactly once, with its price and quantity unchanged.
2. No two variants of a product have the same option values.
3. No combination is offered that the shop never sold.
4. Every product fits the storefront's limits on options and variants.
5. No menu asks the shopper for something that's already settled by the other menus.
6. Every compromise is in the report.
7. My own list is never overwritten, and a list that's refused changes no file.
