spring,fall
April 15,October 20
