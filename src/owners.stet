// Says whose network a place is in.
import ./directory { Directory }
import ./gaps { Place }
import ./routers { Point }

// Rule 6: whether a place belongs in a band with this owner, or in no band if that's none.
pub spec fn belongs(place: Place, owner: Text?, listed: Directory) -> Bool {
  match place {
    :known(:router(name)) => owner == listed.router_owner(name)
    :known(:address(address)) => owner == listed.address_owner(address)
    :known(:location(_) | :private(_, _)) | :lost(_, _) => owner is none
    :gap(gap) => owner is none
      or every end in gap.before + gap.after { point_owner(end, listed) == owner }
  }
}

// Nobody knows whose a silent hop is, so a gap is only put in a band that has both of its ends.
pub fn place_owner(place: Place, listed: Directory) -> Text? {
  claim belongs(place, result, listed)

  match place {
    :known(point) => point_owner(point, listed)
    :gap(gap) => {
      owners = (gap.before + gap.after).map(point => point_owner(point, listed))
      if owners.all(owner => owner == owners[0]) { owners[0] } else { none }
    }
    :lost(_, _) => none
  }
}

fn point_owner(point: Point, listed: Directory) -> Text? {
  match point {
    :router(name) => listed.router_owner(name)
    :address(address) => listed.address_owner(address)
    :location(_) | :private(_, _) => none
  }
}
