// Values that the tests share.
const example_site: [u8] = embed "../example/site.json"

pub fn site_json() -> Text { example_site.utf8_lossy() }
