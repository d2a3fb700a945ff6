// When a browser's graphics restart, it gives its canvases back blank, with their pens reset.
import browser

// Each `<canvas>` has this in its key, so that it's replaced and painted afresh. They all go at
// once, since the portrait is laid from sheets that may be lost without it.
pub var restarts = 0

pub fn watch(canvas: HTMLCanvasElement) { canvas.on_contextrestored(_ => @restarts += 1) }
