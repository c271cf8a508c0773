// Grows a design's landscape in a worker, so that the page goes on responding.
import worker
import ./design { Design }
import ./landscape/landscape { Landscape, Quality, Tool }
import ./landscape/scene { Scene }
import ./rules/block { Block }
import ./rules/border { Border }

// All that a landscape depends on. The inks and the paper aren't here, so they never regrow it.
pub data Request { scene: Scene, block: Block, border: Border, tool: Tool, quality: Quality }

pub fn request_for(chosen: Design, quality: Quality) -> Request {
  Request {
    scene: chosen.scene,
    block: chosen.block,
    border: chosen.border,
    tool: chosen.tool,
    quality,
  }
}

// If the worker's script can't be loaded, the page does the work itself.
pub fn grow(request: Request) -> Landscape {
  await worker.run(() => grow_here(request)) else grow_here(request)
}

fn grow_here(request: Request) -> Landscape {
  landscape.grow(request.scene, request.block, request.border, request.tool, request.quality)
}
