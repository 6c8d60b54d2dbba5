// The pictures, each under its tab.
import extra/zoomable { Zoom, Zoomable }
import widgets/tabs
import ./hand
import ./keepsake
import ./keepsake_view { KeepsakeView }
import ./remarks
import ./stage { Stage }
import ./studio
import ./undoing { UndoButtons }
import ./viewing { Picture }
import ./wreath { Wreath, fewest_copies, least_swirl, most_copies, most_swirl }

var zoom = Zoom.new()

pub fn show(wanted: Picture) {
  if wanted == viewing.picture { return }
  hand.let_go()
  hand.look_away()
  remarks.hear(:tab_changed)
  viewing.set_picture(wanted)
  @zoom = Zoom.new()
  keepsake.measure()
}

// The controls under Keep it work on a picture to keep, so they show one.
fn leave_apple() {
  if viewing.picture == :apple { show(:ornament) }
}

// Shows all of what would be saved or printed.
pub fn show_keepsake() {
  leave_apple()
  @zoom = Zoom.new()
  keepsake.measure()
}

pub fn show_outline(is_wanted: Bool) {
  leave_apple()
  viewing.set_outline(is_wanted)
}

pub fn ask_for_eyelet(is_wanted: Bool) {
  if is_wanted { leave_apple() }
  studio.ask_for_eyelet(is_wanted)
}

pub view Easel() {
  <div class="easel">
    <tabs.Tabs
      id="pictures"
      aria-label="Pictures"
      items={Picture.all}
      selected={viewing.picture}
      on.select={show(value)}
    >
      view label(tab) { {tab.label} }
    </tabs.Tabs>
    <UndoButtons/>
    <tabs.Panel id="pictures">
      if viewing.picture == :apple {
        <div class="frame"><Stage/></div>
        <Hint usual={hand.hint}/>
      } else {
        <div class="frame" class.lines-only={viewing.is_outline}>
          <Zoomable label="Close-up" zoom={edit @zoom}>
            <KeepsakeView
              pieces={keepsake.pieces}
              layout={keepsake.layout}
              label={keepsake.caption}
            />
          </Zoomable>
        </div>
        if viewing.picture == :wreath {
          <WreathDials wreath={studio.wreath}/>
          <Hint usual="The copies overlap, so cut round the whole wreath, and not round each peel."/>
        } else {
          hanger = if keepsake.eyelet is none { "one coil" } else { "the hole" }
          <Hint usual="The whole peel, as it will print. Cut round it, and hang it by {hanger}."/>
        }
      }
    </tabs.Panel>
  </div>
}

// The line under the picture.
view Hint(usual: Str) {
  remark = remarks.current?.words

  <p id="hint" role="status" class.remark={remark is not none}>{remark else usual}</p>
}

view WreathDials(wreath: Wreath) {
  <div class="dials">
    <label>
      "Copies"
      <input
        type="range"
        min={fewest_copies}
        max={most_copies}
        value={wreath.copies}
        on.input={studio.set_copies(value)}
      />
    </label>
    <label>
      "Swirl"
      <input
        type="range"
        min={least_swirl}
        max={most_swirl}
        value={wreath.swirl}
        on.input={studio.set_swirl(value)}
      />
    </label>
    <label>
      <input type="checkbox" checked={wreath.is_mixed} on.change={studio.mix_papers(checked)}/>
      "Mix the papers"
    </label>
  </div>
}
