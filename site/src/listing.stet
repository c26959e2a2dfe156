// Each list's search, order and page. They're kept outside the views, so that they last while the
// other list is showing.
import extra/data_table { Query }

pub type EggList = off_course | selected

var queries = EggList.all.map(_ => Query { page_size: 10 })

pub fn query_of(list: EggList) -> Query { @queries[Int(list)] }

pub fn set_query(list: EggList, query: Query) { @queries[Int(list)] = query }

// Each list keeps just the size of its pages.
pub fn start_over() {
  @queries = @queries.map(query => Query { page_size: query.page_size })
}
