// The studies, as volunteers browse them.
import server/backend { User }
import ./account
import ./rows/study { Details }
import ./state { State }

pub data Listing { key id: Text, details: Details, researcher: Text }

// The open studies, newest first.
export query list(_user: User, db: State) -> List<Listing> {
  var listings = List<Listing>()
  for row in db.studies.all().reversed() {
    study = row.value()
    if not study.is_open { continue }
    researcher = account.name_of(db, study.researcher_id)
    listings.push(Listing { id: row.key(), details: study.details, researcher })
  }

  listings
}
