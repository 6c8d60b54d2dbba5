// The pictures, each under its tab.
import widgets/tabs
import ./hand
import ./punching
import ./sheet
import ./sheet_view { Sheet }
import ./stage { Stage }
import ./studio

pub table Picture | label: Str {
  apple           | "Apple"
  ornament        | "Ornament"
}

pub var picture = Picture.apple

live hint: Text = match @picture {
  :apple => hand.hint
  :ornament => "The whole peel, as it lies when it’s flat."
}

pub fn show(wanted: Picture) {
  hand.let_go()
  @picture = wanted
}

pub view Easel() {
  <div class="easel">
    <tabs.Tabs
      id="pictures"
      aria-label="Pictures"
      items={Picture.all}
      selected={@picture}
      on.select={show(value)}
    >
      view label(tab) { {tab.label} }
    </tabs.Tabs>
    <tabs.Panel id="pictures">
      <div class="frame">
        match @picture {
          :apple => <Stage/>
          :ornament => <Sheet
            pieces={sheet.ornament(studio.peel, studio.design.variety)}
            label="A peel that says: {studio.spelling.words()}"
          />
        }
      </div>
      <p id="hint" role="status" class.remark={punching.remark is not none}>
        {punching.remark else @hint}
      </p>
    </tabs.Panel>
  </div>
}
