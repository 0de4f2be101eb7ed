# matte

Stores a studio's cutout masks as outlines with edge softness, and falls back to pixel patches for
hair, glass and smoke.
