// The county's map: its roads, and the properties along them.
import error
import format
import json { Json }
import server/http { Request, Response, SignedIn, Staff }
import server/verbs { Verbs }
import /src/properties { Property, address_key }
import /src/state { database }
import /src/text { Label }
import /src/tracking/roads { Road }
import ./limits { takes_uploads }
import ./paging { Listed, Page, PageSize, listed }

pub fn add_routes(edit router: http.Router<Text>) {
  router.read("GET /roads/:id", show_road)
  router.read("GET /properties", find_properties)
  router.with(takes_uploads, group => {
    // allow(mass-assignment): the admin sets every field of a register's rows.
    group.write("POST /roads", put_roads)

    // allow(mass-assignment): as above.
    group.write("POST /properties", put_properties)
  })
}

data Saved is Json { saved: Int }

fn show_road(_: SignedIn<Text>, request: Request, id: Str) -> Listed<Road> {
  database.read(request, state => listed(id, error.found(state.roads.get(id))))
}

data SentRoad { id: Label, road: format.Flat<Road> }
data SentRoads is Json { roads: List<SentRoad> }

// A road replaces any that has the same id.
fn put_roads(admin: Staff<Text>, request: Request, sent: SentRoads) -> Response {
  database.write(request, admin, (state, _) => {
    for row in sent.roads { state.roads.put(row.id, row.road.value) }
    http.json_of(200, Saved { saved: sent.roads.size })
  })
}

// `address` is the start of the addresses to find.
data Search is http.Query { address: Text = "", cursor: Text = "", limit: PageSize = 50 }

fn find_properties(_: SignedIn<Text>, request: Request, search: Search) -> Page<Listed<Property>> {
  database.read(request, state => {
    found = state.properties.all_by(it => it.address).with_prefix(address_key(search.address))
    Page.of(found.page(search.cursor, search.limit, (id, property) => listed(id, property)))
  })
}

data SentProperty { id: Label, property: format.Flat<Property> }
data SentProperties is Json { properties: List<SentProperty> }

// A property replaces any that has the same id. If one is refused, none are saved.
fn put_properties(admin: Staff<Text>, request: Request, sent: SentProperties) -> Response {
  database.write(request, admin, (state, _) => {
    for index, row in sent.properties {
      property = row.property.value
      _ = state.place(property.site) catch e {
        fail error.with_field(e, "properties[{index}].site")
      }

      state.properties.put(row.id, property)
      if state.count_at(property.address) > 1 {
        taken = error.conflict("Another property has that address.", code: "address_taken")
        fail error.with_field(taken, "properties[{index}].address")
      }
    }

    http.json_of(200, Saved { saved: sent.properties.size })
  })
}
