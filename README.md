# reflow

A Stet package that wraps and refills paragraphs to a given width. SPEC.md describes it.
