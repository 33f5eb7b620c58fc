# Notes

## Open questions
- **Can a released leaflet be corrected?** Here it can't, even for a typing mistake, since a
  correction can't be told from a design change. Release the new revision under a new batch name,
  and print the new code.
- **Must the half-built piece stand up?** The spec asks only about obstructions, so gravity, the
  floor and the shopper's hands aren't checked. A part may be placed before anything holds it.
- **Are there sub-assemblies, or parts that turn as they go in?** Here each step adds one part, in
  one straight line, or one fastener. Two halves that are built apart can't be described.
- **Is the service for one exporter?** Here it is, so all staff see every product.

## What must always hold
1. No published step moves a part or a tool through something that's already assembled.
2. The fasteners in a leaflet's steps, plus its declared spares, are exactly what's in the bag.
3. A leaflet adds every part and fastener once, and never fastens a part that isn't there yet.
4. The code on a carton always gives the leaflet that its batch was released with, however the
   design changes afterward.
5. Only an engineer releases a leaflet, and shoppers see nothing that hasn't been released.
6. A suggested order works, and a writer is told that no order works only when that's true.
