import widgets/dialog
import widgets/tabs
import ./play
import ./presses
import ./record
import ./views/bench { Bench }
import ./views/controls { Controls }
import ./views/ending { Ending }
import ./views/finder { Finder }
import ./views/maker { Maker }
import ./views/masthead { Masthead }
import ./views/shelf { Shelf }
import ./views/wall { Wall }
import ./views/yard { Yard }

claim before record.note_shown_how(_) { dialog.confirm returned true }

view Page() {
  <div
    class="workshop dark"
    class.over={play.game.is_over()}
    class.commission={play.puzzle is :commission(_)}
    on.mount={presses.drop_strays()}
  >
    <Masthead/>
    <main>
      <tabs.Panel id="mosaics" class="game">
        <div class="yard-area"><Yard/></div>
        <div class="bench-area"><Bench/></div>
        <div class="hand-area">
          if play.game.is_over() {
            <Ending key={play.puzzle}/>
          } else {
            <Shelf/>
            <Controls/>
          }
        </div>
        <div class="wall-area"><Wall/></div>
        <div class="maker-area"><Maker/></div>
        if play.puzzle is :commission(number) {
          <div class="finder-area"><Finder number={number}/></div>
        }
      </tabs.Panel>
    </main>
    <dialog.ConfirmDialog/>
  </div>
}
