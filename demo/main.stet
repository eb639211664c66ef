// A small sales report: totals by week and by quarter, and when a subscription renews.
import dateword { DateTime, Groups, Unit }

// They needn't be in order.
const order_log = """
  2027-01-04 09:15,40
  2026-12-31 23:59:59.5,25
  2027-02-29 10:00,99
  2027-01-03 18:30,10
  2026-12-22 12:00,70
  """

data Order { placed: DateTime, dollars: u32 }
data Sales { orders: Int = 0, dollars: Int = 0 }

fn parse_dollars(text: Str?) -> u32? { u32.of(try text?.to_int()) }

// Reads the good lines, and says what's wrong with the others.
fn read_orders(log: Str) -> List<Order> {
  var orders = List<Order>()
  for line in log.lines() {
    (time, amount) = line.cut(',')
    dollars = parse_dollars(amount) else {
      Console.print("Skipped {line}: the amount isn't a number of dollars")
      continue
    }

    placed = DateTime.parse(time) catch problem {
      Console.print("Skipped {line}: {problem}")
      continue
    }

    orders.push(Order { placed, dollars })
  }

  orders
}

fn print_sales(orders: [Order], unit: Unit) {
  var groups = Groups.new(unit, Sales {})
  for order in orders {
    edit sales = groups.total(order.placed)
    sales.orders += 1
    sales.dollars += order.dollars
  }

  for group in groups.in_order() {
    (start, sales) = (group.start.date_text(), group.total)
    Console.print("The {unit} from {start}: {sales.orders.with_noun("order")}, ${sales.dollars}")
  }
}

fn main() {
  orders = read_orders(order_log)
  print_sales(orders, :week)
  print_sales(orders, :quarter)

  // Each renewal is counted from the first day, so February doesn't shorten the months after it.
  subscribed = DateTime(2026, 12, 31)
  renewals = [1, 2, 3].map(months => subscribed.plus_months(months).date_text())
  Console.print("Renewals: {renewals.join(", ")}")
}
