API
APIs
TCP/IP
cache
cached
caches
caching
deploy
deployed
deploys
redeploy
redeployed
redeploys
query
queries
