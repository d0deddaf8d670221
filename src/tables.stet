// The input as a table of columns.
import ./keys { SortKey }

// What the report has to know about a table, besides its records.
pub data Layout { sort_keys: List<SortKey> = keys.first_column }
