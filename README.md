# occlusion
Tells a 3D game which objects are certainly hidden behind its walls. SPEC.md describes it.
