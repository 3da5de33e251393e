# Who Kept the Watch Awake

A full-screen terminal program that drills into a smartwatch's battery drain. SPEC.md describes it.
