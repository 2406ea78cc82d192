# Thin Link Sensor Curves

An HTTP service that sends instrument histories within a byte budget. SPEC.md describes it.
