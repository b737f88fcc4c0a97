// Draws whichever form is open.
import router
import ../book
import ../rules/holdings { Holding, find_holding }
import ../rules/ids { VintageId }
import ./bin_form { BinForm }
import ./dialogs { Form, FormDialog }
import ./drawing { DrawForm, DrawFromForm }
import ./vintage_form { VintageForm }
import ./wine_form { WineForm }

pub view OpenForm() {
  task close_on_leaving {
    restart on router.url

    dialogs.close()
  }

  wanted = dialogs.open else return

  match wanted {
    :new_wine => <WineForm/>
    :edit_wine(id, details) => <WineForm key={id} id={id} saved={details}/>
    :new_vintage(wine) => <VintageForm wine={wine}/>
    :edit_vintage(id) => <About id={id}>
      view content(it) {
        <VintageForm key={id} wine={it.wine_id} saved={it.vintage}/>
      }
    </About>
    :new_bin => <BinForm/>
    :edit_bin(bin) => <BinForm key={bin.id} saved={bin}/>
    :draw(id, fate) => <About id={id}>
      view content(it) { <DrawForm holding={it} fate={fate}/> }
    </About>
    :draw_from(id, position) => <About id={id}>
      view content(it) { <DrawFromForm holding={it} position={position}/> }
    </About>
  }
}

// Another tab may remove a vintage while a form about it is open here.
view About(id: VintageId, content: view(Holding)) {
  if find_holding(book.cellar, id) is some(holding) { content(holding) } else { <Gone/> }
}

view Gone() {
  <FormDialog heading="That is no longer in the book" verb="Close" on.submit={dialogs.close()}>
    <p>"It was removed in another tab."</p>
  </FormDialog>
}
