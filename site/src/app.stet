// The page.
import ./stage { Stage }

view Page() {
  <main>
    <Stage/>
    if stage.has_gpu == false { <p class="notice">"This page needs WebGPU."</p> }
  </main>
}
