// Lets one test run with either kind of driver.

import ../bagtag { Driver, Issued, NotForgotten, Status }
import ../calibration { Spot, calibrate }
import ../record { BagNumber }
import ../saving { SavingDriver }

pub fn started() -> SavingDriver { SavingDriver.start(calibrate().spot) }

pub type AnyDriver = plain(Driver) | saving(SavingDriver)

// A test that calls this runs once with each kind.
pub fn any_driver() -> AnyDriver {
  if each(false, true) { :saving(started()) } else { :plain(Driver.new(calibrate().spot)) }
}

pub fn AnyDriver.issue(edit self, bag: BagNumber) -> Issued {
  match edit self {
    :plain(driver) => driver.issue(bag)
    :saving(driver) => driver.issue(bag)
  }
}

pub fn AnyDriver.remember(edit self, bag: BagNumber, status: Status) {
  match edit self {
    :plain(driver) => driver.remember(bag, status)
    :saving(driver) => driver.remember(bag, status)
  }
}

pub fn AnyDriver.forget(edit self, bag: BagNumber) {
  match edit self {
    :plain(driver) => driver.forget(bag)
    :saving(driver) => driver.forget(bag)
  }
}

pub fn AnyDriver.forget_many(edit self, bags: [BagNumber]) -> List<(BagNumber, NotForgotten)> {
  match edit self {
    :plain(driver) => driver.forget_many(bags)
    :saving(driver) => driver.forget_many(bags)
  }
}

pub fn AnyDriver.status(self, bag: BagNumber) -> Status? {
  match self {
    :plain(driver) => driver.status(bag)
    :saving(driver) => driver.status(bag)
  }
}

pub fn AnyDriver.list(self) -> List<(BagNumber, Status)> {
  match self {
    :plain(driver) => driver.list()
    :saving(driver) => {
      expect SavingDriver.open().list() == driver.list()
      driver.list()
    }
  }
}

// Gives the driver the calibration that it already has.
pub fn AnyDriver.set_same_spot(edit self) {
  match edit self {
    :plain(driver) => driver.spot = Spot { ..driver.spot }
    :saving(driver) => driver.set_spot(driver.spot())
  }
}

// A desk with no memory tells its new driver about each bag.
pub fn AnyDriver.restart(edit self) {
  match edit self {
    :plain(driver) => {
      before = replace(edit driver, Driver.new(driver.spot))
      for (bag, status) in before.list() { driver.remember(bag, status) }
    }
    :saving(driver) => driver = SavingDriver.open()
  }
}
