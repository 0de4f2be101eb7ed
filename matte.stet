// Stores gray cutout masks as soft outlines, with patches of pixels where those aren't enough.

pub module
