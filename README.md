# Shallowest Depth Grid

An HTTP service that reduces ships' depth soundings to a zoomable grid. SPEC.md has the brief.
