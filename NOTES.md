# Notes

## Open questions about the spec
- **Is a site a gauge of its own?** The spec speaks of one stream, one gauge and one curve. So a file holds the gaugings of one gauge, and a site is where the flow was measured, such as a bridge or a cableway. All sites share the curve, and a datum shift applies to all of them. Keep each gauge in a file of its own.
- **Which way does a shift go?** The millimetres are added to the recorded stages. If a reset staff reads 30 mm too low, enter 30.

## Rules that must always hold
1. A datum shift moves every stage recorded on or after its date by exactly the millimetres that I gave, and leaves earlier stages alone.
2. No fit runs with fewer than three selected gaugings.
3. Toggling a gauging twice gives me back the selection that I had.
4. Every deviation that I see comes from the current curve and the current stages.
5. A gauging that I left out has no pull on the curve.
6. My field records are never changed.
