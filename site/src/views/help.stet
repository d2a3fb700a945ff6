// How to play.
import widgets/dialog
import ../rules/pigment { Pigment }
import ../rules/probe { Tool }
import ./swatch { Swatch }

pub view Help(on.close) {
  <dialog.Dialog aria-label="How to play" on.close={on.close()}>
    <div class="help">
      <h2 tabindex="-1" autofocus>"How to play"</h2>
      <p>
        "Each time that an owner had her smile, hat or background changed, a painter added one patch, on a coat of one pigment. They're all still there. A new hat painted out the last one, and a new background went around whatever hat she had on."
      </p>
      <h3>"1. Examine her"</h3>
      <dl>
        <ToolName tool={:pinprick}/>
        <dd>
          "Shows the pigment of every layer at one spot, in order. It doesn't show what they depict."
        </dd>
        <ToolName tool={:infrared}/>
        <dd>
          "Shows the highest patch that blocks it, and nothing under that. These block it:"
          <span class="pigments">
            for pigment in Pigment.all if pigment.blocks_infrared { <Swatch pigment={pigment}/> }
          </span>
        </dd>
        <ToolName tool={:xray}/>
        <dd>
          "Shows every dense patch at once, but not their order. These are the densities:"
          <span class="pigments">
            for pigment in Pigment.all if pigment.density > 0 {
              <span><Swatch pigment={pigment}/>" {pigment.density}"</span>
            }
          </span>
        </dd>
      </dl>
      <p>
        "No scan sees "
        <Swatch pigment={:madder}/>
        ". A patch of it may be buried where only a pinprick can count it."
      </p>
      <h3>"2. Put the patches in order"</h3>
      <p>
        "A patch that shows well in a scan is traced, and joins your list. Match the list to your samples. Two patches of one pigment look alike in a sample, so prick where just one of them lies."
      </p>
      <p>
        "Two patches that overlap are in doubt while your evidence allows either on top, so an order that fits may still be wrong. Choose a doubt, for nothing, and the easel outlines the pair and shades where to prick."
      </p>
      <h3>"3. Remove what came after the letter"</h3>
      <p>
        "Mark every later patch, leave every earlier one, and say how many there were in all. You get one try at each portrait."
      </p>
      <p>
        "There are seals for the face, your care, the order and the count. The fifth is for the proof: get the order and the count right, leave no pair in doubt, and trace every patch. A buried madder need only have been in one of your samples."
      </p>
      <h3>"Playing in another browser"</h3>
      <p>
        "In the casebook, “Save a copy” downloads every case that you've begun or closed. “Load a copy” brings that file's cases into this browser, in place of your notes on them. A case that's already closed here stays as it is. So does an open case, if the copy has it open too but lacks an examination that you bought here."
      </p>
      <footer><button class="primary" on.click={on.close()}>"Back to the easel"</button></footer>
    </div>
  </dialog.Dialog>
}

view ToolName(tool: Tool) {
  <dt>"{tool.label} " <span class="coin">"{tool.cost}"</span></dt>
}
