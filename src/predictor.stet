// The old Python module, legacy/frost_model.py. predictor.py answers this port by calling it.
import glue
import ./vineyard { Degrees, Night, Site }

// The old module's predictor, fitted to some nights.
pub foreign type Model

pub port Predictor {
  Model.fit(nights: [Night]) -> Model fails glue.LibraryError

  // The old module's own choice of sites.
  Model.coldest_sites(self, count: Size) readonly -> List<Site> fails glue.LibraryError

  // For each plot, all the sites, starting with the one that predicts it best.
  Model.rankings(self) readonly -> List<List<Site>> fails glue.LibraryError

  // For each plot, its low on each of these nights, as predicted from the sensor's reading alone.
  Model.predict(self, sensor: Site, nights: [Night]) readonly -> List<List<Degrees>>
    fails glue.LibraryError
}
