// Draws whichever form is open.
import router
import ../book
import ../rules/holdings { find_holding }
import ../rules/ids { VintageId }
import ./bin_form { BinForm }
import ./book_form { NewBookForm, RenameForm }
import ./bottle_forms { DeliveryForm, MoveForm, RecountForm, SaleForm }
import ./dialogs { FormDialog, Job }
import ./drawing { DrawForm, DrawFromForm }
import ./party_forms { PartyForm, ReserveForm, SettleForm }
import ./vintage_form { VintageForm }
import ./wine_form { WineForm }

pub view OpenForm() {
  task close_on_leaving {
    restart on router.url

    dialogs.close()
  }

  wanted = dialogs.open else return

  match wanted {
    :new_bin => <BinForm/>
    :edit_bin(bin) => <BinForm key={bin.id} saved={bin}/>
    :new_wine => <WineForm/>
    :edit_wine(id, details) => <WineForm key={id} id={id} saved={details}/>
    :new_vintage(wine) => <VintageForm wine={wine}/>
    :vintage(id, job) => <JobForm id={id} job={job}/>
    :new_party => <PartyForm/>
    :edit_party(party) => <PartyForm key={party.id} saved={party}/>
    :reserve(party) => <ReserveForm key={party.id} party={party}/>
    :settle(party) => <SettleForm key={party.id} party={party}/>
    :rename => <RenameForm/>
    :new_book => <NewBookForm/>
  }
}

view JobForm(id: VintageId, job: Job) {
  if find_holding(book.cellar, book.titles, id) is some(holding) {
    match job {
      :change => <VintageForm key={id} wine={holding.wine_id} saved={holding.vintage}/>
      :deliver => <DeliveryForm key={id} holding={holding}/>
      :sell => <SaleForm key={id} holding={holding}/>
      :move => <MoveForm key={id} holding={holding}/>
      :recount => <RecountForm key={id} holding={holding}/>
      :draw(fate) => <DrawForm key={id} holding={holding} fate={fate}/>
      :draw_from(position) => <DrawFromForm key={id} holding={holding} position={position}/>
    }
  } else {
    <FormDialog
      heading="That vintage is no longer in the book"
      verb="OK"
      on.submit={dialogs.close()}
    >
      <p>"It was removed in another tab."</p>
    </FormDialog>
  }
}
