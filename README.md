# The Invisible Mend

A terminal game of inspecting secondhand tweed. SPEC.md describes it.

    stet build
    tmp/main
