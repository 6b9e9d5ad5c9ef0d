stet 55 sha384:26ddffcae810c9e652173bd82c143449b901fbec22662ef3d37be99e9c436ea6b13803723d2f2c6d0cbd96cded67af8a

// All that this program may access. If its code needs more, stet check says what to add.
limits src/main.stet
  may listen on ($HOST or 127.0.0.1):($PORT or 8080)
  may connect to $DATABASE_URL

  // One module has every statement about machines.
  only src/fleet may use server/tables, db.unchecked, members_sql.member_names
  only src/machine_keys may use api_keys_sql.device_key_rights, api_keys_sql.revoke_device_keys
  nobody may use other opt-outs

  // Every other change relies on being serializable.
  only src/round_forms may use db.read_committed

  // Someone who's merely signed in could be a technician or a machine, so a route takes one of
  // src/access's callers instead.
  nobody may use http.SignedIn.admit, http.IfSignedIn.admit, http.MaybeStaff.admit
  only src/sessions may use http.Anyone.admit

  // The machines' routes and the technicians' each keep to their own statements.
  only src/boot_api may use src/fleet.start_boot, src/fleet.resume_boot, src/fleet.report
  only src/machine_pages, src/machine_forms, src/machine_keys, src/round_pages, src/round_forms may use src/fleet.stet except src/fleet.start_boot, src/fleet.resume_boot, src/fleet.report
