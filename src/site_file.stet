// Reads the site file. The rules for each of its parts are on the types in lifting/sites.
import json
import smtp
import lifting/sites { Site }

pub data Invalid { why: Text }

// Returns the site, and the mailbox that its replies come from.
pub fn read(contents: [u8]) -> (Site, smtp.Mailbox) {
  // A misspelled "exclusions" mustn't be taken for a site that has none.
  site = json.decode_strict<Site>(contents) catch e { fail Invalid { why: "{e}" } }
  address = smtp.Address.parse(site.email)
    else fail Invalid { why: `"email": isn't an email address` }
  sender = smtp.Mailbox { name: "{site.name} lifts", address }
  (site, sender)
}
