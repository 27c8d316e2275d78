# Warning Polygon Desk

An HTTP service where forecasters issue and revise weather warning areas. SPEC.md describes it.
