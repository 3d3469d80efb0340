# Shrimp Feeding Round

An HTTP service that guides a pond hand through feeding, tray checks and sample weighing. SPEC.md
has the brief.
