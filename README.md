# Tunnel Lifecycle Disagreement Watch

An HTTP service that emails operators when the two ends of a tunnel disagree for too long. SPEC.md describes it.
