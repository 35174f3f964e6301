// The raw material for an invented repository.
import ../rules/folder { Folder }
import ../rules/reviews { File }

pub const repository_name = "lantern"

pub const first_names: List<Text> = [
  "Amara", "Bruno", "Chen", "Dalia", "Emeka", "Freya", "Goran", "Hana", "Idris", "Jules", "Kenji",
  "Leila", "Mateo", "Noor", "Oskar", "Priya", "Quinn", "Rosa", "Sami", "Tariq", "Uma", "Vera",
  "Wren", "Yusuf", "Zofia",
]

// Each folder, the ending of its files' names, and the rest of those names. No folder has both
// files and subfolders, so each of these is one tile of the treemap.
pub const folders: List<(Text, Text, Text)> = [
  ("data/models", "py", "churn features forecast ranking training"),
  ("data/pipelines", "py", "backfill dedupe events export ingest schedule sessions"),
  ("data/reports", "sql", "cohorts funnel retention revenue usage"),
  ("infra/alerts", "yml", "latency oncall paging uptime"),
  ("infra/ci", "yml", "build lint nightly release runners"),
  ("infra/deploy", "tf", "canary cluster dns network rollback secrets"),
  ("mobile/android", "kt", "camera feed login profile push widgets"),
  ("mobile/ios", "swift", "camera feed keychain login profile push share"),
  ("mobile/sync", "kt", "conflicts journal offline retry transport"),
  ("server/api/auth", "go", "oauth passkeys roles sessions sso tokens"),
  ("server/api/billing", "go", "coupons invoices ledger plans refunds tax trials webhooks"),
  ("server/api/orders", "go", "cart history pricing returns shipping status stock"),
  ("server/api/search", "go", "facets index query spelling synonyms"),
  ("server/jobs/email", "go", "bounces digest sender templates"),
  ("server/jobs/imports", "go", "csv mapping progress validation"),
  ("server/jobs/queue", "go", "backoff cron leases priority workers"),
  ("server/store/cache", "go", "eviction keys shards warmup"),
  ("server/store/db", "go", "backups locks pool queries replicas transactions"),
  ("server/store/schema", "sql", "accounts audit indexes orders payments"),
  ("web/app/admin", "tsx", "audit flags members quotas settings"),
  ("web/app/catalog", "tsx", "compare filters gallery listing product ratings wishlist"),
  ("web/app/checkout", "tsx", "address basket delivery payment receipt summary"),
  ("web/app/profile", "tsx", "avatar orders privacy security"),
  ("web/kit/charts", "tsx", "axes bars legend lines"),
  ("web/kit/forms", "tsx", "checkbox dates errors field select upload"),
  ("web/kit/i18n", "ts", "currency locales plurals rtl"),
  ("web/kit/theme", "css", "colors dark motion spacing type"),
]

pub fn files() -> List<File> {
  folders.flat_map(((path, ending, stems)) => {
    stems.split(' ').list().map(stem => File { folder: Folder(path), name: "{stem}.{ending}" })
  })
}

pub const small_edits: List<Text> = [
  "Fix a bug in", "Simplify", "Speed up", "Add tests for", "Rework", "Document", "Extend", "Harden",
]

pub const sweeping_titles: List<Text> = [
  "Upgrade dependencies", "Remove a stale feature flag", "Rename shared helpers",
  "Adopt the new logger", "Tidy error handling", "Apply the formatter",
]
