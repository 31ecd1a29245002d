// Lets one test run with either kind of driver.

import ../bagtag { Driver, Issued, NotForgotten, Status }
import ../calibration { calibrate }
import ../record { BagNumber }
import ../saving { SavingDriver }

pub fn started() -> SavingDriver { SavingDriver.start(calibrate().spot) }

pub type AnyDriver = plain(Driver) | saving(SavingDriver)

// A test that calls this runs once with each kind.
pub fn any_driver() -> AnyDriver {
  if each(false, true) { :saving(started()) } else { :plain(Driver.new(calibrate().spot)) }
}

pub fn AnyDriver.issue(edit self, bag: BagNumber) -> Issued {
  match edit self {
    :plain(driver) => driver.issue(bag)
    :saving(driver) => driver.issue(bag)
  }
}

pub fn AnyDriver.remember(edit self, bag: BagNumber, status: Status) {
  match edit self {
    :plain(driver) => driver.remember(bag, status)
    :saving(driver) => driver.remember(bag, status)
  }
}

pub fn AnyDriver.forget_many(edit self, bags: [BagNumber]) -> List<(BagNumber, NotForgotten)> {
  match edit self {
    :plain(driver) => driver.forget_many(bags)
    :saving(driver) => driver.forget_many(bags)
  }
}

pub fn AnyDriver.list(self) -> List<(BagNumber, Status)> {
  match self {
    :plain(driver) => driver.list()
    :saving(driver) => {
      expect SavingDriver.open().list() == driver.list()
      driver.list()
    }
  }
}
