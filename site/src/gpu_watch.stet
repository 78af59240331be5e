// Whether there's a GPU to draw with. A browser may take its GPU away, as after a long sleep, and
// then have none for a while.
import gpu

// It's none until the browser has answered.
pub var has_gpu: Bool? = none
pub var gpus_lost = 0

task find_gpu {
  loop {
    @has_gpu = await gpu.start()
    if @has_gpu == true {
      await gpu.lost()
      @has_gpu = none
      @gpus_lost += 1
    }

    await sleep(2s)
  }
}
